// What a person has done that the world hasn't yet heard of, oldest first.
import ./visit { Input }

var waiting: List<Input> = []

pub fn send(input: Input) { @waiting.push(input) }

pub fn take_all() -> List<Input> { replace(edit @waiting, []) }
