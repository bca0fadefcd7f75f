// Asks for a spare beside the bottle that was just logged.
import ../clock
import ../notebook
import ../rules/measures { Milliliters }
import ../rules/requests { Request, fill_requested, spare_request }
import ../rules/storm { Refusal }
import ../words

pub view SpareRequest() {
  var problem = ""
  live request = spare_request(notebook.notes)

  fn log(seen: Request, holds: Milliliters) {
    now = clock.read()
    @problem = ""
    notebook.revise(it => fill_requested(edit it, seen, holds, now)) catch Refusal(refusal) {
      @problem = words.refusal(refusal)
    }
  }

  if @request is some(asked) and clock.now < asked.lapses {
    <section class="alert warning request" aria-label="A spare">
      <div role="status">
        <h3>{heading(asked)}</h3>
        <p>{advice(asked)}</p>
      </div>
      if asked.choice.letter() is some(letter) {
        <SpareForm key={letter} name={words.spare_in_sentence(letter)} on.log={log(asked, value)}/>
      }
    </section>
  }

  // This outlasts the request, which may have lapsed just as she answered it.
  if not @problem.is_empty() { <p class="alert danger" role="alert">{@problem}</p> }
}

view SpareForm(name: Str, on.log: Milliliters) {
  var holds: Milliliters? = none

  <form class="fields" on.submit={on.log(@holds else notebook.notes.storm.crate.size)}>
    <label>
      "In the spare (mL)"
      <input inputmode="numeric" autocomplete="off" placeholder="Full" value={edit @holds}/>
    </label>
    <button class="primary">"Log {name}"</button>
  </form>
}

fn heading(request: Request) -> Text {
  match request.choice {
    :empty(letter) => "Fill {words.spare_in_sentence(letter)} now"
    :reused(letter, _) => "Refill {words.spare_in_sentence(letter)} now"
    :none_free => "No spare can be freed"
  }
}

fn advice(request: Request) -> Text {
  need = "Bottle {request.number} may not hold its share of what the lab wants."
  match request.choice {
    :empty(_) => need
    :reused(letter, from) => "{need} {words.spare_name(letter)} was bottle {from}'s, which can do "
      + "without it. Empty it, rinse it and refill it."
    :none_free => "{need} Each spare is still needed by its own bottle."
  }
}
