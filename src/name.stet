// The name of a token or a theme, such as `link-hover` or `sports`.

const max_size = 64

pub type Name = Text where is_name(it)

// The beginning of a name, which may be all of it or none.
pub type Prefix = Text where it.is_empty() or is_name(it)

// A name starts with a letter, so it can't be taken for a color or a size.
fn is_name(text: Str) -> Bool {
  text.size <= max_size
    and text.get(0) is some('a'..='z')
    and text.bytes.all(c => c is 'a'..='z' | '0'..='9' | '-' | '_' | '.')
}
