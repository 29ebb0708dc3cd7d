import ../rules/follower { Status }
import ../rules/party { Party }

pub view Tally(party: Party) {
  <ul class="tally" aria-label="The count of the party">
    for status in Status.all {
      <li class.none={party.count(status) == 0}>
        <b>{party.count(status)}</b>
        " {status.name}"
      </li>
    }
  </ul>
}
