// The fields for a port call's weekend, holidays and clause.
import editing { Draft }
import icons { Icon }
import ../../share/calendar { WeekTime, Weekday, max_holidays }
import ../../share/terms { clause_title }
import ../../src/port_calls { Details }
import ./layout { Field }

pub view ContractFields(edit details: Draft<Details>) {
  <fieldset class="stack">
    <legend>"Weekend"</legend>
    <label><input type="checkbox" checked={edit @details.weekend}/>"Weekends don't count"</label>
    if @details.weekend.is_on() {
      <div class="pairs">
        <WeekTimeFields subject="Starts" shown={edit @details.weekend.from}/>
        <WeekTimeFields subject="Ends" shown={edit @details.weekend.to}/>
      </div>
    }
  </fieldset>
  <fieldset class="stack">
    <legend>"Holidays"</legend>
    for i, row in @details.holidays {
      <div class="row holiday">
        <input
          type="date"
          aria-label="Holiday {i + 1}"
          value={edit @details.holidays[i].date}
          required
        />
        <button
          type="button"
          class="ghost icon"
          aria-label="Remove holiday {i + 1}"
          on.click={_ = @details.holidays.remove(i)}
        >
          <Icon name={icons.x}/>
        </button>
      </div>
    }
    <div class="row">
      <button type="button" on.click={@details.holidays.add().id.set(Random.below(1 << 50))}>
        <Icon name={icons.plus}/>"Add a holiday"
      </button>
      <small class="muted">"Up to {max_holidays} dates, by the port's clock."</small>
    </div>
  </fieldset>
  <fieldset class="stack">
    <legend>"Clause"</legend>
    <label><input type="checkbox" checked={edit @details.has_clause}/>{clause_title}</label>
    <small class="muted">
      "Once the allowed time has run out, only periods marked “also on demurrage” take anything off. The clause can't be switched on while a period is open or settled. It can be switched off."
    </small>
  </fieldset>
}

view WeekTimeFields(subject: Str, edit shown: Draft<WeekTime>) {
  <div>
    <label>
      "{subject} on"
      <select value={edit @shown.day} required>
        <option value="">"Choose…"</option>
        for day in Weekday.all { <option value={day.name}>{day.title}</option> }
      </select>
    </label>
  </div>
  <Field label="{subject} at (port time)" type="time" value={edit @shown.at} required/>
}
