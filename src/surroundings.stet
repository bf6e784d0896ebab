// Walks through a tree of fields in order, and knows which damaged and wild records and lists the
// current one is inside. It doesn't look back beyond an offset.
import ./document { Document, FieldId }

// `holder` is the outermost record or list that's damaged or wild. `item` is the position of the
// furthest item that any such list in it has reached, which keeps the offsets of each in order.
// It's none until one has.
pub data Damage { holder: FieldId, item: u32? = none }

pub type Surroundings {
  pub readonly damage: Damage? = none,
  pub readonly wild_list: FieldId? = none,  // the outermost
}

pub fn Surroundings.new() -> Surroundings { Surroundings {} }

// Goes on to the next field of the document. It's an item of what's still around it, so it's
// counted after what has ended is left, and before it's entered itself, which may start the count
// again.
pub fn Surroundings.move_to(edit self, file: Document, id: FieldId, is_wild: Bool) {
  @leave_ended(file, id)
  @count_item(file, id)
  @enter(file, id, is_wild)
}

fn Surroundings.leave_ended(edit self, file: Document, id: FieldId) {
  if @damage is some(damage) and file.fields[damage.holder].after <= Int(id) { @damage = none }
  if @wild_list is some(list) and file.fields[list].after <= Int(id) { @wild_list = none }
}

fn Surroundings.count_item(edit self, file: Document, id: FieldId) {
  edit damage = @damage else return
  list = file.fields[id].parent else return
  if file.type_of(list) is :list(_, _) and (@wild_list == list or file.fields[list].is_damaged()) {
    damage.item = max(damage.item else 0, file.fields[id].position)
  }
}

// A damaged field with no parts, such as an offset in a window that's too long, has nothing inside
// it.
fn Surroundings.enter(edit self, file: Document, id: FieldId, is_wild: Bool) {
  field = file.fields[id]
  has_parts = field.after > Int(id) + 1
  if @damage is none and has_parts and (is_wild or field.is_damaged()) {
    @damage = Damage { holder: id }
  }

  // Wild lists take their turns apart from the others, so each counts from its own first item.
  if is_wild and @wild_list is none {
    @wild_list = id
    if edit @damage is some(damage) { damage.item = none }
  }
}
