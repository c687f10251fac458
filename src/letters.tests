// Generated texts with so few letters that one is often part of another.

pub type Letter = a | b | space
pub type Nonblank = Letter where it != :space

pub type Letters = List<Letter> where 1 <= it.size <= 6
pub type Word = List<Nonblank> where 1 <= it.size <= 3

pub fn spell(letters: [Letter]) -> Text {
  letters.map(letter => if letter is :space { " " } else { letter.name }).join("")
}
