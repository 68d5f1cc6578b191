// Grants, trims or refuses a new claim. This module is told which slots are taken, and never by
// whom, so its answer can't depend on a rival's name or deal.
import json { Json }
import sql { Row }
import ./scopes { Slot }

pub type Outcome = granted | trimmed
pub Outcome is Json
pub Outcome is Row

pub data Grant { outcome: Outcome, slots: List<Slot> }
pub type Refusal = no_sites | cooling_off | already_protected

// `cooling` has the slots that are cooling off for the reseller who asks.
pub fn decide(wanted: [Slot], taken: Set<Slot>, cooling: Set<Slot>) -> Grant {
  claim fails == every slot in wanted { taken.has(slot) or cooling.has(slot) }
  claim (fails Refusal.cooling_off)
    == (not wanted.is_empty() and every slot in wanted { cooling.has(slot) })
  claim if succeeds {
    every slot in result.slots {
      wanted.has(slot) and not taken.has(slot) and not cooling.has(slot)
    }
  }

  claim if succeeds {
    every slot in wanted {
      taken.has(slot) or cooling.has(slot) or result.slots.has(slot)
    }
  }

  claim if succeeds {
    (result.outcome == :trimmed) == any slot in wanted { taken.has(slot) or cooling.has(slot) }
  }

  if wanted.is_empty() { fail Refusal.no_sites }
  if wanted.all(slot => cooling.has(slot)) { fail Refusal.cooling_off }
  slots = wanted.filter(slot => not taken.has(slot) and not cooling.has(slot))
  if slots.is_empty() { fail Refusal.already_protected }
  Grant { outcome: if slots.size == wanted.size { :granted } else { :trimmed }, slots }
}
