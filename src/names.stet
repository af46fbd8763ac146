// The names of workshops and of quarry blocks. They're lower case only, so that nothing has two
// spellings.

const max_name_size = 32

pub type Workshop = Text where is_name(it)
pub type Block = Text where is_name(it)

fn is_name(text: Str) -> Bool {
  1 <= text.size <= max_name_size and text.bytes.all(c => c is 'a'..='z' | '0'..='9' | '-')
}
