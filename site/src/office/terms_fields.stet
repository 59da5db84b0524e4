// The fields that the terms of sale and a new auction both ask for.
import ../rules/auction { Terms }
import ../rules/money { Rate }

// A rate is none while its field doesn't hold one.
pub data TypedTerms { name: Text, premium: Rate?, tax: Rate?, commission: Rate? }

pub fn TypedTerms.new(terms: Terms) -> TypedTerms {
  TypedTerms {
    name: terms.name,
    premium: terms.premium,
    tax: terms.tax,
    commission: terms.commission,
  }
}

pub fn TypedTerms.terms(self) -> Terms? {
  Terms { name: @name.trim(), premium: try @premium, tax: try @tax, commission: try @commission }
}

pub view TermsFields(edit typed: TypedTerms) {
  <label>"The auction's name" <input required autofocus value={edit @typed.name}/></label>
  <div class="pair">
    <label>
      "Buyer's premium, %" <input inputmode="decimal" required value={edit @typed.premium}/>
    </label>
    <label>"Sales tax, %" <input inputmode="decimal" required value={edit @typed.tax}/></label>
  </div>
  <label>
    "Commission for new sellers, %"
    <input inputmode="decimal" required value={edit @typed.commission}/>
  </label>
}
