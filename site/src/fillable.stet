// A field that the page may fill in, until a person types in it. The crate's form has one for the
// expiry, and a note's form has one for each amount.
pub type Fillable { pub readonly text: Text = "", pub readonly is_suggested: Bool = false }
  claim not (@is_suggested and @text.is_blank())

pub fn Fillable.new() -> Fillable { Fillable {} }

pub fn Fillable.typed(text: Str) -> Fillable { Fillable { text } }

// A blank field is nobody's, even if a person emptied it.
pub fn Fillable.is_typed(self) -> Bool { not @is_suggested and not @text.is_blank() }

// Suggesting "" takes back what the page had filled in.
pub fn Fillable.suggest(edit self, text: Str) {
  claim @is_typed() == (old self).is_typed()
  claim @text == if @is_typed() { old @text } else { text }

  if not @is_typed() { self = Fillable { text, is_suggested: not text.is_blank() } }
}
