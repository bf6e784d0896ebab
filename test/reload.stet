// Changes the files on a real disk while the built program shows them.
import file_details
import io
import ./driver

fn files_that_are_replaced_changed_and_removed() {
  driver.drive("\x09abc", "n: u8, s: text[n]", press => {
    press("", " 1 problem")
    io.save("new.bin", "\x04abcd", durable: false)
    io.rename("new.bin", "data.bin", durable: false)

    // A key that's typed during the reload isn't lost.
    press("r\x1b[F", "at 0x4 in 5 bytes  0 problems")
    press("", `Value "abcd"`)
    io.open_to_write("data.bin").write_at(0, [9])
    press("r", "at 0x4 in 5 bytes  1 problem")
    press("", "nothing explains this byte")

    io.save("data.layout", "x: u8\ny: Nope", durable: false)
    press("r", "2:4: there's no type named Nope (data.layout)")
    io.save("data.layout", "xs: u8[*]", durable: false)
    press("r", "Field xs[4] ")
    io.remove("data.bin", durable: false)
    press("r", "The file can't be read")
  })
}

// A reload runs on the view's stack, and not on main's.
fn deepest_nesting() {
  driver.drive([1], "x: u8", press => {
    io.save("data.layout", `a: A  record A { a: sized[1] A }`, durable: false)
    press("rp\r", "Flag  nested too deeply")
    io.save("data.layout", "x: {"(".repeat(1000)}", durable: false)
    press("r", "this type is nested too deeply")
  })
}

fn pipes_with_no_writer() {
  driver.drive([7], "x: u8", press => {
    io.remove("data.bin", durable: false)
    file_details.make_pipe("data.bin", 0o600)
    press("r", "The file can't be read")
    io.remove("data.layout", durable: false)
    file_details.make_pipe("data.layout", 0o600)
    press("r", "The layout can't be read")
    press("", "Value 7 ")
  })
}

fn main() {
  files_that_are_replaced_changed_and_removed()
  deepest_nesting()
  pipes_with_no_writer()
}
