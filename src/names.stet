// The name of a character, team, effect, group, battle, encounter or rulebook.

const max_name_size = 96  // In bytes, which is room for 32 Japanese characters.

// A name is one word that's safe to print, so a reply can include it as it is.
pub type Name = Text where is_name(it)

fn is_name(text: Str) -> Bool {
  1 <= text.size <= max_name_size
    and text.chars.all(c => not (c == '=' or c.is_space() or c.is_unsafe_to_print()))
}

expect is_name("白魔道士") and is_name("slime#2")
expect not is_name(each("", "a b", "a=b", "a\u{1b}", "白\u{3000}魔"))
