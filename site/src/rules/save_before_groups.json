{"terms":{"name":"My auction","premium":0.000,"tax":0.000,"commission":0.000},"buyers":[[7,{"name":"Buyer 7","phone":"","is_tax_exempt":false,"paid":0.00}],[8,{"name":"Buyer 8","phone":"","is_tax_exempt":false,"paid":0.00}],[901,{"name":"Buyer 901","phone":"","is_tax_exempt":false,"paid":0.00}]],"sellers":[[1,{"name":"Hale","commission":20.000}]],"lots":[[1,{"listing":{"title":"Anvil","seller":1,"opening":10.00,"items":[""]},"written":[],"bids":[],"charges":[{"item":0,"sale":1,"win":{"paddle":7,"price":20.00,"is_absentee":false}}],"stage":"open"}],[2,{"listing":{"title":"Crocks","seller":1,"opening":10.00,"items":["","","",""]},"written":[{"paddle":901,"limit":30.00,"quantity":2}],"bids":[],"charges":[{"item":0,"sale":2,"win":{"paddle":901,"price":10.00,"is_absentee":true}},{"item":1,"sale":2,"win":{"paddle":901,"price":10.00,"is_absentee":true}}],"stage":"open"}],[3,{"listing":{"title":"Churn","seller":1,"opening":10.00,"items":[""]},"written":[],"bids":[],"charges":[],"stage":"passed"}]],"called":2,"interrupted":[],"last_sale":2,"latest":{"pass":3}}
