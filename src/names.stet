// Names go into mail, so a line break or another control character isn't allowed.
pub type Name = Text where is_name(it), "must be 1 to 200 printable characters"

fn is_name(text: Str) -> Bool {
  not text.is_blank()
    and text.char_count() <= 200
    and not text.char_list().any(char => char < ' ' or char.is_unsafe_to_print())
}
