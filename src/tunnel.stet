// What has really happened: the car as it stands, which only the mechanics' reports change.
import server/store
import ./builds { bare_car, Build, max_slots }
import ./catalog { Catalog }
import ./change_list { after_step, is_possible, Step }
import ./rejection { Rejection }

pub type Tunnel { pub readonly car: Build = bare_car }

pub Tunnel is store.Row

pub fn Tunnel.new() -> Tunnel { Tunnel {} }

// The step needn't be on the change list, which may have been rewritten while it was being done.
pub fn Tunnel.record(edit self, catalog: Catalog, step: Step) {
  claim succeeds == is_possible(catalog, old @car, step)
  claim if succeeds { @car == after_step(old @car, step) }

  check_possible(catalog, @car, step)
  @car = after_step(@car, step)
}

fn check_possible(catalog: Catalog, car: Build, step: Step) {
  claim succeeds == is_possible(catalog, car, step)

  name = catalog.part(step.part).name
  match step.action {
    :remove => {
      if car[step.slot] != step.part { fail Rejection(:car, "{name} isn't on the car") }
      for slot in 0..max_slots {
        if catalog.mount_of(slot) == step.slot and car[slot] is some(carried) {
          fail Rejection(:car, "{catalog.part(carried).name} is mounted on {name}")
        }
      }
    }
    :fit => {
      if car[step.slot] is some(fitted) {
        fail Rejection(:car, "{catalog.part(fitted).name} is in {catalog.slots[step.slot].name}")
      }

      if catalog.mount_of(step.slot) is some(mount) and car[mount] is none {
        fail Rejection(:car, "{name} needs a part in {catalog.slots[mount].name}")
      }
    }
  }
}
