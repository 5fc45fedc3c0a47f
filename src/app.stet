// The state of the interface, and what the player can do to it.
import ./field { Field }

pub data App { field: Field }

pub fn App.new(seed: u32) -> App { App { field: Field.new(seed) } }

pub fn App.tick(edit self) { @field = @field.next() }
