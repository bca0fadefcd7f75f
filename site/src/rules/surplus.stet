// The bottles and spares that gave more than the log shows. The log is locked during the pouring,
// so it doesn't have the levels of a pair that was measured again.
import ./measures { Milliliters }
import ./round { Round }
import ./samples { samples_of }
import ./spare { Letter }
import ./storm { Storm }

// `spare` is none for the numbered bottle.
pub data Surplus { number: Int, spare: Letter?, logged: Milliliters, measured: Milliliters }

pub fn surpluses(round: Round, storm: Storm) -> List<Surplus> {
  // No pour is more than was logged, unless it's listed with a measured level that holds it.
  claim every number in 1..=storm.filled().size {
    every step in round.steps() {
      if step.is_from(number) {
        (pour, logged) = (step.split(), storm.levels(number))
        (pour.bottle <= logged.bottle or any it in result {
          it.number == number and it.spare is none and it.measured == step.levels().bottle
        })
          and (pour.spare <= logged.spare or any it in result {
            it.number == number
              and it.spare == step.source.spare?.letter
              and it.measured == step.levels().spare
          })
      }
    }
  }

  claim every it in result { it.logged < it.measured }

  samples = samples_of(storm)
  var found = List<Surplus>()
  for step in round.steps() {
    number = step.source.vessel.number() else continue
    (pour, logged, measured) = (step.split(), samples[number - 1].bottle.levels(), step.levels())
    if pour.bottle > logged.bottle {
      found.push(Surplus { number, spare: none, logged: logged.bottle, measured: measured.bottle })
    }

    if pour.spare > logged.spare {
      spare = step.source.spare?.letter
      found.push(Surplus { number, spare, logged: logged.spare, measured: measured.spare })
    }
  }

  found
}
