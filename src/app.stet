// The state of the interface, and what the player can do to it.
import ./chamber { Chamber, Supply }

pub data App { chamber: Chamber = Chamber { water: 0, heat: 0 } }

pub fn App.tick(edit self) {
  @chamber = @chamber.next(Supply { water: 60, heat: 50, steam: 25 })
}
