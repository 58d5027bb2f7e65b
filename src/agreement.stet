// What a processor has agreed that its products contain.
import json { Json }
import sql { Row }
import time { Date }
import ./amounts { CaseWeight, Price }
import ./lot { Terms }

pub data Content is Json, Row {
  ingredient_id: Int,
  pounds_per_case: CaseWeight,
  price_per_pound: Price,
}

// An agreement holds until the product's next one starts. With no contents, the product is made
// from commercial ingredients only.
pub data Agreement is Json { starts_on: Date, contents: List<Content> }

// Each product's agreements, in any order.
pub data Agreements { by_product: Map<Int, List<Agreement>> = Map() }

fn in_force(agreements: [Agreement], day: Date) -> Agreement? {
  claim (result is none) == every other in agreements { other.starts_on > day }
  claim if result is some(found) { agreements.has(found) and found.starts_on <= day }
  claim if result is some(found) {
    every other in agreements { other.starts_on > day or other.starts_on <= found.starts_on }
  }

  agreements.filter(other => other.starts_on <= day).max_by(other => other.starts_on)
}

fn Agreement.terms_for(self, ingredient_id: Int) -> Terms? {
  claim (result is none) == every content in @contents { content.ingredient_id != ingredient_id }
  claim if result is some(terms) {
    any content in @contents {
      content.ingredient_id == ingredient_id
        and content.pounds_per_case == terms.pounds_per_case
        and content.price_per_pound == terms.price_per_pound
    }
  }

  content = try @contents.first_where(each => each.ingredient_id == ingredient_id)
  Terms { pounds_per_case: content.pounds_per_case, price_per_pound: content.price_per_pound }
}

// Returns none if the product doesn't contain the ingredient on that day.
pub fn Agreements.terms(self, product_id: Int, ingredient_id: Int, day: Date) -> Terms? {
  claim result
    == if @by_product.get(product_id) is some(all) and in_force(all, day) is some(found) {
      found.terms_for(ingredient_id)
    } else {
      none
    }

  agreement = try in_force(try @by_product.get(product_id), day)
  agreement.terms_for(ingredient_id)
}
