// The links to other puzzles.
import browser
import icons { Icon }
import widgets/toasts

import ./play
import ./setter { Level }

pub view Levels() {
  <nav class="levels" aria-label="Levels">
    for level in Level.all {
      is_open = level == play.herd.level
      herd = if is_open { play.herd } else { play.notebook.first_unsolved(level) }
      <a href={herd.href()} aria-current={if is_open { "page" }}>
        "{level.label} "
        <small>"{level.balls} balls"</small>
      </a>
    }
  </nav>
}

pub view HerdPicker() {
  <div class="picker">
    <h2>{play.herd.title()}</h2>
    if play.notebook.entry(play.herd).was_solved { <span class="badge success">"Solved"</span> }
    <button
      class="ghost icon copy"
      aria-label="Copy a link to this herd"
      data-tip="Copy a link"
      on.click={copy_link()}
    >
      <Icon name={icons.link}/>
    </button>
    <Neighbor offset={-1} label="Previous herd"><Icon name={icons.chevron_left}/></Neighbor>
    <Neighbor offset={1} label="Following herd"><Icon name={icons.chevron_right}/></Neighbor>
  </div>
}

view Neighbor(offset: Int, label: Str, children: view()) {
  <button
    class="icon"
    aria-label={label}
    data-tip={label}
    disabled={play.herd.plus(offset) is none}
    on.click={play.go_on(offset)}
  >
    children()
  </button>
}

action copy_link() {
  skip if running

  if await Clipboard.write(browser.window.location.href) {
    toasts.show("Link copied. It opens this herd, without your marks.")
  } else {
    toasts.show("This browser wouldn't copy it. The link is in the address bar.", kind: :error)
  }
}
