// The first screen, where the players sign up.
import widgets/combobox { MultiSelect, Option }

import ./demo { Demo }
import ./keeping { KeptParty }
import ./names { guest_list }
import ./saved
import ./standings { Standings, headline }
import ./tempo { Pace }
import ./tools { HelpButton, SoundButton }

pub view Welcome() {
  <div class="welcome" class.has-party={keeping.kept_party is not none}>
    <header>
      <h1>"Unless Somebody " <span>"Shouts!"</span></h1>
      <p>"Press for anything red. Except after a duck. Unless it’s in a hat."</p>
      <div class="tools"><SoundButton/><HelpButton/></div>
    </header>
    if keeping.kept_party is some(kept) { <PartyInProgress kept={kept}/> } else { <Demo/> }
    <section class="sign-up">
      <Players/>
      <PacePicker/>
      <div class="start">
        <FriendsSwitch/>
        <button class="chunky" on.click={keeping.ask_to_start_party()}>"Let’s play"</button>
      </div>
    </section>
  </div>
}

view PartyInProgress(kept: KeptParty) {
  <section class="kept">
    <div class="summary">
      if keeping.is_behind {
        <p class="went-on" role="alert">"The party went on in another tab."</p>
      }
      // The button comes before anything with a name in it, which could push it out of view.
      <button class="chunky" on.click={keeping.go_on_with(kept)}>"Go on with the party"</button>
      <h2>{headline(kept.party)}</h2>
      <p>"{kept.party.names[kept.party.player_up()]} is up next, at the {kept.pace.name}."</p>
    </div>
    <div class="standings"><Standings party={kept.party}/></div>
  </section>
}

view Players() {
  <div class="players">
    <label for="names">"Who’s playing?"</label>
    <div class="names">
      <MultiSelect
        id="names"
        placeholder="Add a name"
        allows_custom={true}
        options={[]}
        chosen={saved.settings.names.map(name => Option { value: name, label: name })}
        on.change={saved.set_names(guest_list(value.map(option => option.label)))}
      />
    </div>
    <small>"Press Enter after each name, or leave it empty to play alone."</small>
  </div>
}

view PacePicker() {
  <div class="pace">
    <span id="pace-label">"Pace"</span>
    <div class="segmented" role="group" aria-labelledby="pace-label">
      for pace in Pace.all {
        <button aria-pressed={pace == saved.settings.pace} on.click={saved.set_pace(pace)}>
          {pace.label}
        </button>
      }
    </div>
    <small class="record">
      if saved.record_at(saved.settings.pace) is some(record) {
        "Record: {record.score} ({record.name})"
      } else {
        "No record yet"
      }
    </small>
  </div>
}

view FriendsSwitch() {
  <label class="friends">
    <input
      type="checkbox"
      role="switch"
      checked={saved.settings.friends_shout}
      on.change={saved.set_friends_shout(checked)}
    />
    "Friends shout"
  </label>
}
