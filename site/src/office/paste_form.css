.pasted { min-height: 8rem; max-height: 40vh; white-space: pre }
