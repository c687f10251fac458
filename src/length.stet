// Chat services measure a message in different units.

pub type Unit = bytes | chars | utf16

pub type Limit = Int where it >= 16
