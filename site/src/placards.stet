// The spectators with their placards, and whatever one of them is calling out.
import ./parade { Parade }
import ./portraits { Portrait }
import ./rules { Rule, Subject }
import ./ruling { Ruling }
import ./spectator { Spectator }
import ./town { Town }
import ./wording { capitalized, cry, effect_phrase, subject_phrase }

// What's special about a placard just now.
table Status | note: Str {
  posted     | ""
  arriving   | "From the next one"
  leaving    | "After this, gone"
  upheld     | "Upheld"
  overruled  | "Overruled"
}

fn status_of(owner: Spectator, parade: Parade, ruling: Ruling?) -> Status {
  if ruling is some(found) and found.upheld.has(owner) { return :upheld }
  if ruling is some(found) and found.overruled.has(owner) { return :overruled }
  match parade.news {
    :shout(rule) if rule.owner == owner => :arriving
    :farewell(placard) if parade.rules[placard].owner == owner => :leaving
    else => :posted
  }
}

// A shout's placard goes up at once, and a leaver's stays up for as long as it binds anyone.
fn on_show(parade: Parade) -> List<Rule> {
  if parade.news is :shout(_) { parade.next_rules } else { parade.rules }
}

// `names` are the party's. Any children go where a shout would.
pub view Stands(parade: Parade, ruling: Ruling?, names: [Text] = [], children: view()) {
  <div class="stands">
    <Town/>
    <div class="calls" role="status"><Call parade={parade}/>children()</div>
    <ol class="placards" aria-label="The rules, oldest first">
      for rule in on_show(parade) {
        <Placard rule={rule} status={status_of(rule.owner, parade, ruling)} names={names}/>
      }
    </ol>
    <p class="banner"><span>"Older"</span><span>"Newer rules win"</span></p>
  </div>
}

view Call(parade: Parade) {
  match parade.news {
    :quiet => {}
    :shout(rule) => <p class="bubble shout">
      <span class="face"><Portrait who={rule.owner} is_shouting={true}/></span>
      {cry(rule, parade.rules)}
    </p>
    :farewell(placard) => {
      owner = parade.rules[placard].owner
      <p class="bubble farewell">
        <span class="face"><Portrait who={owner}/></span>
        <span><q>{owner.excuse}</q><small>"{owner.title} is going home."</small></span>
      </p>
    }
  }
}

view Placard(rule: Rule, status: Status, names: [Text]) {
  <li class="placard is-{status.name}">
    <div class="board">
      <p class="subject"><SubjectWords subject={rule.subject}/></p>
      <p class="effect effect-{rule.effect.name}">{effect_phrase(rule.effect)}</p>
      if rule.friend is some(friend) { <p class="friend">{names[friend]}</p> }
      if status != :posted { <p class="note">{status.note}</p> }
    </div>
    <div class="holder"><Portrait who={rule.owner} is_shouting={status == :arriving}/></div>
    <p class="owner">{capitalized(rule.owner.title)}</p>
  </li>
}

// The word for a color is painted in it, so that it can be found at a glance.
view SubjectWords(subject: Subject) {
  phrase = capitalized(subject_phrase(subject))

  if subject.color is some(color) and phrase.lower_ascii().find_bytes(color.name) is some(from) {
    to = from + color.name.size
    {phrase[..from]}
    <mark class="coat-{color.name}">{phrase[from..to]}</mark>
    {phrase[to..]}
  } else {
    {phrase}
  }
}
