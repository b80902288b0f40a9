// Writes out the entities that an SVG file defines for itself, as Illustrator's exports do. The
// HTML tokenizer knows nothing of those.
import ./scanner { Problem }

const most_growth = 2_000_000

const markup = ascii_set("<&")
const after_a_name = ascii_set(" \t\r\n<>&;\"'")
const quotes_or_end = ascii_set("\"'>")

// An entity isn't written out within these.
const literal_sections = [("<!--", "-->"), ("<![CDATA[", "]]>"), ("<?", "?>")]

data Span { start: Int, end: Int }

// A reference in the file, and what took its place.
data Replacement { from: Span, to: Span }

pub type Expanded { pub readonly text: Text, replacements: List<Replacement> }

pub fn with_entities_written_out(file: Str) -> Expanded {
  var writer = Writer { limit: file.size + most_growth }
  replacements = writer.add(file, is_plain: false) catch TooDeep(_) {
    fail Problem { reason: "This SVG's entities refer to each other in a circle, or too deeply." }
  }

  Expanded { text: writer.bytes.utf8_lossy(), replacements }
}

// Where a byte was in the file. One from an entity is put at the reference to it.
pub fn Expanded.offset_in_file(self, at: Int) -> Int {
  last = @replacements.last_where(it => it.to.start <= at) else return at
  if at < last.to.end { last.from.start } else { last.from.end + at - last.to.end }
}

// `size` counts an escaped quote as one byte. `written` has where each entity was first
// written out, and its size. It's copied from there, since entities that nest can stand for a
// billion references.
type Writer {
  limit: Int,
  bytes: List<u8> = [],
  size: Int = 0,
  values: Map<Text, Text> = Map(),
  written: Map<Text, (Span, Int)> = Map(),
}

// The quotes in an entity of plain text are escaped, so that they can't end an attribute.
fn Writer.add(edit self, source: Str, is_plain: Bool) -> List<Replacement> {
  max_depth 500

  var replacements = List<Replacement>(), at = 0
  while at < source.size {
    (rest, start) = (source[at..], @bytes.size)
    if name_referred_to(rest) is some(name) and @values.has(name) {
      @add_entity(name)
      from = Span { start: at, end: at + name.size + 2 }
      replacements.push(Replacement { from, to: Span { start, end: @bytes.size } })
      at = from.end
    } else if rest.starts_with("<!ENTITY") {
      // It's blanked, or the tokenizer would read the tags in its value.
      size = declaration_size(rest)
      if defined_by(rest[..size]) is some((name, value)) { _ = @values.get_or_insert(name, value) }
      @put(" ".repeat(size), size)
      at += size
    } else {
      run = rest[..run_size(rest)]
      @put(
        if is_plain { run.replace("\"", "&quot;").replace("'", "&apos;") } else { run },
        run.size,
      )
      at += run.size
    }
  }

  replacements
}

fn Writer.add_entity(edit self, name: Str) {
  if @written.get(name) is some((span, size)) {
    return @put(copy @bytes[span.start..span.end], size)
  }

  (value, start, size_before) = (copy @values[name], @bytes.size, @size)
  _ = @add(value, is_plain: not value.has('<'))
  @written[name] = (Span { start, end: @bytes.size }, @size - size_before)
}

fn Writer.put(edit self, bytes: [u8], size: Int) {
  if size > @limit - @size {
    fail Problem { reason: "This SVG would grow by over 2 MB with its entities written out." }
  }

  @bytes.extend(bytes)
  @size += size
}

// The name in the reference that this begins with, such as &st0;
fn name_referred_to(text: Str) -> Str? {
  rest = try text.strip_prefix("&")
  end = try rest.bytes.find_in(after_a_name)
  if rest[end] == ';' { rest[..end] } else { none }
}

// Up to the first > that's outside quotes.
fn declaration_size(text: Str) -> Int {
  var at = 0
  loop {
    at += text.bytes[at..].find_in(quotes_or_end) else return text.size
    if text[at] == '>' { return at + 1 }
    at += 2 + (text.bytes[at + 1..].find(text[at]) else return text.size)
  }
}

// An entity's name and value. There's none for one that's in another file, or is only for the DTD.
fn defined_by(declaration: Str) -> (Str, Str)? {
  rest = (try declaration.strip_prefix("<!ENTITY")).trim()
  name = rest[..try rest.bytes.find_in(after_a_name)]
  quoted = rest[name.size..].trim()
  quote = try quoted.bytes.first()
  if quote is '"' | '\'' { (name, quoted[1..].cut(quote).0) } else { none }
}

// How much can be copied before there may be a reference or a declaration.
fn run_size(text: Str) -> Int {
  for (opening, closing) in literal_sections {
    if text.starts_with(opening) {
      return text.bytes.find_bytes(closing).map(it => it + closing.size) else text.size
    }
  }

  text.bytes[1..].find_in(markup).map(it => it + 1) else text.size
}
