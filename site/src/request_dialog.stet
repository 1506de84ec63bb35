// Where an adviser asks for one detail, either exactly or by a yes-or-no check.
import text_search
import widgets/combobox
import widgets/dialog
import ../../share/details { DetailKind }
import ../../src/desk
import ./layout { AskBeforeLosing, Field }

pub table Manner | verb: Str | title: Str         | send: Str      | form_id: Literal {
  exact          | "Ask for" | "Ask for a detail" | "Send request" | "new-request"
  check          | "Check"   | "Request a check"  | "Send check"   | "new-check"
}

table Manner.explanation(self) -> Str {
  :exact => "They may say no, or it may be blocked because too few people fit. You won't be told which."
  :check => "The yes or no comes from their profile. They may decline, or it may be blocked because too few people would give either answer. You won't be told which."
}

pub view RequestDialog(id: Str, kind: DetailKind, manner: Manner, on.close) {
  <dialog.Dialog aria-label={manner.title} on.close={on.close()}>
    <AskBeforeLosing form_id={manner.form_id}/>
    <form
      id={manner.form_id}
      autocomplete="off"
      on.submit={
        // allow(unchecked-edit): This form only adds, and shows nothing that's saved.
        match manner {
          :exact => await Server.desk.request_detail(id, kind, form)
          :check => await Server.desk.request_check(id, form)
        }

        on.close()
      }
    >
      <hgroup>
        <h2>"{manner.verb} their {kind.noun}"</h2>
        <p>{manner.explanation()}</p>
      </hgroup>
      if manner is :check {
        <input type="hidden" name="check" value={kind.name}/>
        if kind is :service { <LengthFields/> } else { <NamesField kind={kind}/> }
      }
      <div>
        <label>
          "Why would it help?"
          <textarea name="reason" required autofocus={manner is :exact}></textarea>
        </label>
      </div>
      <footer>
        <button type="button" on.click={on.close()}>"Cancel"</button>
        <button class="primary">{manner.send}</button>
      </footer>
    </form>
  </dialog.Dialog>
}

view NamesField(kind: DetailKind) {
  var search = ""
  var chosen: List<combobox.Option> = []
  live choices = Server.desk.choices()
  live names = @choices.map(lists => if kind is :site { lists.sites } else { lists.departments })
  live options = @names.map(names => {
    names
      .filter(name => text_search.contains(name, @search))
      .map(name => combobox.Option { value: name, label: name })
  })

  // The name puts the field's message here.
  <fieldset name="check.{kind.name}">
    <label for="check-names">"Is their {kind.noun} one of these?"</label>
    <combobox.MultiSelect
      id="check-names"
      name="check.{kind.name}"
      placeholder="Pick from the list"
      options={@options}
      chosen={@chosen}
      no_options="No other {kind.noun} matches."
      on.search={@search = value}
      on.change={@chosen = value}
    />
    // The form reads only the names that have been picked, so this stops it while there's another.
    if not @search.is_blank() {
      <input
        type="hidden"
        name="check.{kind.name}"
        form-problem="“{@search.trim()}” hasn't been picked. Pick a name from the list, or clear what you've typed."
      />
    }
  </fieldset>
}

type Unit = months | years

view LengthFields() {
  var unit = Unit.years

  <div class="pair">
    <Field
      label="Served at least"
      name="check.service.{@unit.name}"
      inputmode="numeric"
      required
      autofocus
    />
    <label>
      "Counted in"
      <select name="check.service" value={edit @unit}>
        <option value="months">"months (1 to 24)"</option>
        <option value="years">"years (1 to 40)"</option>
      </select>
    </label>
  </div>
}
