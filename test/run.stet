// Goes twice round a circle of offsets in the built program.
import ./driver

const layout = `first: offset u8 -> Node  record Node { id: u16be, next: offset u8 -> Node }`

fn main() {
  driver.view([1, 1, 2, 4, 3, 4, 1], layout, [
    ("", "circular offset"),
    ("\r", "Value 258"),
    ("\t\r", "Value 772"),
    ("\t\r\t\r\r", "no offset here"),
  ])
}
