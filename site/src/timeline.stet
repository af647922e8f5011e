// A list of entries from the history.
import icons { Icon }
import widgets/relative_time { RelativeTime }
import ../../share/entry { Consequence, Entry, Topic }
import ../../share/preview { Effect }
import ../../share/workaround { tag }

// On a workaround's own screen, an entry about it needs no link.
pub view Timeline(entries: [Entry], has_links: Bool = true) {
  <ol class="timeline">
    for entry in entries {
      <li>
        <span class="dot"><TopicIcon topic={entry.change.topic}/></span>
        <div>
          // A narrow column cuts a long entry short, but not a put-back's commit, a list of fixes
          // or the bug that a merge kept.
          <p class.whole={entry.change.topic is :comeback | :fix | :merge}>
            <b>{entry.person}</b>
            " "
            if entry.change.subject is some(id) and has_links {
              <a href="/workarounds/{Int(id)}">{entry.change.text}</a>
            } else {
              {entry.change.text}
            }
          </p>
          <div class="row">
            <RelativeTime at={entry.at} is_past={true} class="muted"/>
            <Consequences all={entry.change.consequences}/>
          </div>
        </div>
      </li>
    }
  </ol>
}

const few = 6

// A large upgrade can free dozens, so this starts with a few, and with the worst news.
view Consequences(all: [Consequence]) {
  var shows_all = false

  for position, consequence in all.sorted_by(it => Int(it.effect)) if @shows_all or position < few {
    <ConsequenceLink consequence={consequence}/>
  }
  if all.size > few and not @shows_all {
    <button class="link" on.click={@shows_all = true}>"{all.size - few} more"</button>
  }
}

table wording(effect: Effect) -> (Str, Literal) {
  :raises  => ("needed again", "danger")
  :blocks  => ("no longer ready", "warning")
  :frees   => ("freed", "success")
  :settles => ("can stay out", "success")
}

view ConsequenceLink(consequence: Consequence) {
  (words, tone) = wording(consequence.effect)

  <a class="badge {tone}" href="/workarounds/{Int(consequence.id)}" data-tip={consequence.title}>
    "{tag(consequence.id)} {words}"
  </a>
}

view TopicIcon(topic: Topic) {
  match topic {
    :workaround => <Icon name={icons.bandage}/>
    :removal => <Icon name={icons.scissors}/>
    :comeback => <Icon name={icons.undo_2}/>
    :bug => <Icon name={icons.bug}/>
    :fix => <Icon name={icons.wrench}/>
    :library => <Icon name={icons.package}/>
    :version => <Icon name={icons.arrow_up_down}/>
    :merge => <Icon name={icons.merge}/>
  }
}
