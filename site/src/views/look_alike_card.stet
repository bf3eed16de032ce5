// Two keys that look alike, with the ways to answer.
import ../rules/differences { Difference }
import ../rules/plan { Group }
import ../rules/sheet { pick }
import ../rules/table_keys { TableKey }
import ../state
import ./card_parts { Card, VersionLine, row_numbers }

pub view LookAlikeCard(
  group: Group,
  leader: TableKey,
  follower: TableKey,
  is_current: Bool,
  on.select,
) {
  <Card color={group.color} is_current={is_current} on.select={on.select()}>
    <h3><strong>{follower.label()}</strong> " looks like " <strong>{leader.label()}</strong></h3>
    <Spelling group={group} kept={leader} other={follower}/>
    <Spelling group={group} kept={follower} other={leader}/>
    <button
      class="link"
      aria-label="They're different: {follower.label()} and {leader.label()}"
      on.click={state.call_different(
        Difference.between(follower, leader, group.key, state.written)
      )}
    >
      "They're different"
    </button>
  </Card>
}

view Spelling(group: Group, kept: TableKey, other: TableKey) {
  live versions = kept.rows.group_by(row => pick(state.corrected.rows[row], group.members)).keys()

  <VersionLine says={kept.label()} rows={kept.rows} details={@versions}>
    <button
      class="small"
      aria-label="Keep {kept.label()} over {other.label()}"
      data-tip="Write this key to {row_numbers(other.rows)}"
      on.click={state.merge(group.key, Map.of_pairs([(copy other.cells, copy kept.cells)]))}
    >
      "Keep this"
    </button>
  </VersionLine>
}
