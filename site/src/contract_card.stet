import ../../share/terms { Terms, clause_title }
import ../../share/wording { holidays_text, weekend_text }

// A port call's weekend, holidays and clause, if it has any of them.
pub view ContractCard(contract: Terms) {
  if contract.has_days_off() or contract.has_clause {
    <div class="card stack contract">
      <h2>"Contract terms"</h2>
      <dl>
        <div><dt>"Weekend"</dt><dd>{weekend_text(contract.weekend)}</dd></div>
        <div><dt>"Holidays"</dt><dd>{holidays_text(contract.holidays)}</dd></div>
        <div>
          <dt>{clause_title}</dt>
          <dd>
            {if contract.has_clause { "applies" } else { "doesn't apply" }}
          </dd>
        </div>
      </dl>
    </div>
  }
}
