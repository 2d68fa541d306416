// Open requests, as an archivist sees them.
import avatar { Avatar }
import locale
import ../../share/money { dollars }
import ../../src/requests { ShownRequest }
import ./request_card { StageBadge }

pub view RequestList(requests: List<ShownRequest>) {
  <ul class="list requests">
    for request in requests {
      <li>
        <Avatar name={request.company} class="wide-only"/>
        <div>
          <span><strong>{request.company}</strong> " for {request.title}"</span>
          <small>
            "{request.asked_by} asked on {locale.moment_date(request.id.asked_at)} "
            if request.stage is :requoted { <StageBadge stage={request.stage}/> }
          </small>
        </div>
        <span class="amount">{dollars(request.offer.quote.price)}</span>
        <a
          class="button small"
          href="/scores/{request.id.score_id}/join/{request.id.company_id}"
          aria-label="Review {request.company}'s request for {request.title}"
        >
          "Review"
        </a>
      </li>
    }
  </ul>
}
