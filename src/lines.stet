import io

// Passes on each line exactly as it is, with its line break. Only the last one can lack that.
pub fn for_each<E>(take input: io.Reader, handle: fn([u8]) fails E) {
  loop {
    start = input.position()
    var line = input.read_until('\n') else return
    if input.position() - start == line.size { return handle(line) }
    line.push('\n')
    handle(line)
  }
}
