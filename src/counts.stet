// Works out a count, such as `width * height`, from the fields that have been decoded.
import ./document { Document, FieldId }
import ./layout { Factor, FieldPath, Term }

// `sources` are the fields that the value came from, which are flagged if it's wrong.
pub data Amount { value: i128, sources: List<FieldId> }

pub type CountError = missing(path: Text) | overflows(sources: List<FieldId>)

pub fn evaluate(file: Document, terms: [Term], scope: FieldId) -> Amount {
  // This goes on past an overflow, since the fields after it are involved too.
  var total: i128? = 0, sources = List<FieldId>()
  for term in terms {
    var product: i128? = if term.is_subtracted { -1 } else { 1 }
    for factor in term.factors {
      value = factor_value(file, factor, scope, edit sources)
      product = product?.checked_mul(value)
    }

    total = if product is some(value) { total?.checked_add(value) } else { none }
  }

  Amount { value: total else fail CountError.overflows(sources), sources }
}

// Returns none if the count is negative, or can't be worked out.
pub fn usable(file: Document, terms: [Term], scope: FieldId) -> Amount? {
  amount = evaluate(file, terms, scope) catch _ { return none }
  if amount.value < 0 { none } else { amount }
}

fn factor_value(
  file: Document,
  factor: Factor,
  scope: FieldId,
  edit sources: List<FieldId>,
) -> i128 {
  match factor {
    :number(number) => number
    :field(path) => {
      source = find(file, path, scope) else fail CountError.missing(path.join("."))
      sources.push_unique(source)
      file.integer(source) else fail CountError.missing(path.join("."))
    }
  }
}

// The layout decides whether a name is the record's own or the top level's. So a member that was
// cut off is missing, even if the top level has one of the same name.
pub fn find(file: Document, path: FieldPath, scope: FieldId) -> FieldId? {
  is_own =
    file.type_of(scope) is :record(record) and file.layout.records[record].find(path[0]) is not none
  var found = if is_own { scope } else { file.top() }
  for name in path { found = try file.member(found, name) }
  found
}
