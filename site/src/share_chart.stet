// A bar for each joining, which shows how the score's cost was then divided, and a last one for a
// joining that the reader can imagine.
import locale
import ../../share/money { Cents, Cost, dollars }
import ../../share/shares { fair_part, Weight }
import ../../src/catalog { Holder, ScorePage }

const colors: [Literal] = [
  "share-1", "share-2", "share-3", "share-4", "share-5", "share-6", "share-7", "share-8",
]

pub fn color_class(position: Int) -> Literal { colors[(position - 1).floor_mod(colors.size)] }

pub view ShareChart(page: ScorePage) {
  <ol class="stages">
    for i, holder in page.holders {
      <li>
        <p>
          <strong>{holder.name}</strong>
          <small class="muted">
            "{locale.date(holder.joined)} · price {dollars(holder.price)}"
          </small>
        </p>
        <Bar net_costs={page.history[i]} holders={page.holders}/>
      </li>
    }
  </ol>
  <WhatIf cost={page.entry.cost} holders={page.holders}/>
}

// A net cost beyond the last holder's is the imagined company's.
view Bar(net_costs: List<Cents>, holders: List<Holder>) {
  live cost = net_costs.sum()

  <div class="bar">
    for i, net_cost in net_costs key i {
      label = "{holders.get(i)?.name else "The next company"}: {dollars(net_cost)}"
      percent = 100.0 * F64(net_cost) / F64(@cost)
      <div
        class={color_class(i + 1)}
        class.imagined={i == holders.size}
        style.width="{percent.round_to(2)}%"
        role="img"
        aria-label={label}
        data-tip={label}
      >
        <span>{dollars(net_cost)}</span>
      </div>
    }
  </div>
}

view WhatIf(cost: Cost, holders: List<Holder>) {
  var weight: Weight = 30
  live total_weight = holders.sum(holder => holder.weight) + @weight
  live fair_parts = holders.map(holder => fair_part(cost, holder.weight, @total_weight))
  live price = cost - @fair_parts.sum()

  <div class="what-if">
    <label>
      <span>"What if a company of weight " <strong>"{@weight}"</strong> " joins next?"</span>
      <input
        type="range"
        aria-label="The next company's weight"
        min="1"
        max="{slider_limit(holders)}"
        value={edit @weight}
      />
    </label>
    <div class="stack">
      <Bar net_costs={@fair_parts + [@price]} holders={holders}/>
      <p role="status">
        "It would pay " <strong>{dollars(@price)}</strong>
        if holders.find_where(holder => holder.is_own) is some(own) {
          ", and you would get back "
          <strong class="success">{dollars(holders[own].net_cost - @fair_parts[own])}</strong>
        }
        "."
      </p>
    </div>
  </div>
}

// Few companies are near the largest weight, so the slider only goes well past those that are here.
fn slider_limit(holders: [Holder]) -> Int {
  heaviest = holders.map(holder => holder.weight).max() else 0
  (2 * heaviest).clamp(100, 1_000)
}
