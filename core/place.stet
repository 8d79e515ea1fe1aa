// A place between two numbers, with `position` numbers and `offset` bytes before it.
pub data Place { position: Size, offset: Size }
