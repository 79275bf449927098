// The form for a day's date and figures.
import time { Date }
import ../rules/day { Day }
import ../rules/experiment { Labels }
import ../rules/figures { Figures, TypedTally, Version }
import ../rules/pasted
import ../store
import ../words

// Adds a day to the experiment `id`, or corrects the one at `corrects`. `children` are its buttons.
pub view DayForm(
  id: Str,
  labels: Labels,
  edit date: Date?,
  edit typed: Figures,
  corrects: Date? = none,
  on.saved: Date,
  children: view(),
) {
  var problem: Text? = none

  fn submit() {
    chosen = @date else {
      @problem = "Choose the day's date."
      return
    }

    day = @typed.read(chosen) catch mistake {
      @problem = words.mistake(mistake)
      return
    }

    save(id, day, corrects) catch refusal {
      @problem = words.refusal(refusal)
      return
    }

    @problem = none
    on.saved(chosen)
  }

  <form
    on.submit={submit()}
    on.input={@problem = none}
    on.paste={
      @typed = pasted.four_figures(event.text) else return
      @problem = none
      event.prevent_default()
    }
  >
    <label>"Date" <input type="date" value={edit @date}/></label>
    <TallyFields version={:a} label={labels.a} typed={edit @typed.a}/>
    <TallyFields version={:b} label={labels.b} typed={edit @typed.b}/>
    if @problem is some(message) { <p class="alert danger" role="alert">{message}</p> }
    <div class="row">children()</div>
  </form>
}

fn save(id: Str, day: Day, corrects: Date?) {
  if corrects is some(date) {
    store.apply(id, :correct_day(date, day))
  } else {
    store.enter(id, [day], :typed)
  }
}

view TallyFields(version: Version, label: Str, edit typed: TypedTally) {
  letter = words.letter(version)

  <div class="tally version-{version.name}">
    <p>
      <b class="letter">{letter}</b><span>{label}</span><small>{words.rate(@typed.rate())}</small>
    </p>
    <label>
      "Visitors"
      <input
        aria-label="{letter} visitors"
        inputmode="numeric"
        autocomplete="off"
        value={edit @typed.visitors}
      />
    </label>
    <label>
      "Sign-ups"
      <input
        aria-label="{letter} sign-ups"
        inputmode="numeric"
        autocomplete="off"
        value={edit @typed.signups}
      />
    </label>
  </div>
}
