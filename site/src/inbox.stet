// What a person has done that the world hasn't yet heard of, oldest first.
import ./visit { Input }

var waiting: List<Input> = []

pub fn send(input: Input) { @waiting.push(input) }

pub fn wait_for_any() { await until not @waiting.is_empty() }

pub fn take_all() -> List<Input> { replace(edit @waiting, []) }
