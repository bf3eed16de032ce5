// Each table's look-alikes on the Exceptions step, and the way back to them.
import icons { Icon }
import ../rules/card_ids { CardId, look_alike_id }
import ../rules/look_alikes { LookAlikes }
import ../state
import ./cells { tint }
import ./look_alike_card { LookAlikeCard }

const cards_at_a_time = 25

// Whether she has come back for the look-alikes, and hasn't yet been shown them.
var are_wanted = false

pub view LookAlikeLists(current_id: CardId?, on.select: CardId) {
  task reveal_if_wanted {
    if not @are_wanted { return }
    @are_wanted = false

    // Every step first opens at its top.
    await next_draw()
    Window.scroll_into_view("look-alikes")
    Window.focus("look-alikes")
  }

  <section
    id="look-alikes"
    class="stack"
    aria-label="Look-alikes"
    tabindex="-1"
    hidden={state.alike.all(found => found.pairs.is_empty())}
  >
    for found in state.alike key found.group.color {
      <LookAlikeList found={found} current_id={current_id} on.select={on.select(value)}/>
    }
  </section>
}

view LookAlikeList(found: LookAlikes, current_id: CardId?, on.select: CardId) {
  var shown = cards_at_a_time

  live sure = state.sure_merges(found)

  if found.pairs.is_empty() { return }

  name = state.design.table_of(state.plan.find(found.group.key)).name

  <section class="look-alikes stack tint-{tint(found.group.color)}" tabindex="-1">
    <h2>
      "{found.pairs.size.with_noun("look-alike", "look-alikes")} in "
      <code class="column">{name}</code>
    </h2>
    <p class="muted">"Each may be one thing spelled two ways. The split doesn't wait for them."</p>
    if not @sure.is_empty() {
      <div class="row merge-all">
        <button aria-label="Merge all in {name}" on.click={state.merge(found.group.key, @sure)}>
          <Icon name={icons.merge}/>
          "Merge all"
        </button>
        <small class="muted">
          "Merges {@sure.size.with_noun("key", "keys")}, where only capitals, accents, spaces or marks differ."
        </small>
      </div>
    }
    <ul class="stack" tabindex="-1">
      for pair in found.pairs.first_items(@shown) key look_alike_id(found, pair) {
        id = look_alike_id(found, pair)
        <LookAlikeCard
          group={found.group}
          leader={found.keys[pair.leader]}
          follower={found.keys[pair.follower]}
          is_current={id == current_id}
          on.select={on.select(id)}
        />
      }
    </ul>
    // She may leave a card unanswered, so those after it can't wait for it to go.
    if found.pairs.size > @shown {
      <div>
        <button class="link" on.click={@shown += cards_at_a_time}>
          "Show {min(found.pairs.size - @shown, cards_at_a_time)} more"
        </button>
      </div>
    }
  </section>
}

pub view Unanswered() {
  count = state.alike.sum(found => found.pairs.size)

  if count == 0 { return }

  <div class="alert warning unanswered" role="status">
    <span>"{count.with_noun("look-alike is", "look-alikes are")} unanswered."</span>
    <button
      class="link"
      on.click={
        @are_wanted = true
        state.go_to(:exceptions)
      }
    >
      "Go to the look-alikes"
    </button>
  </div>
}
