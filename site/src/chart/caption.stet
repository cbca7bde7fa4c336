// The selection in words. On a wide page, it sits over the future, where the sales calendar has
// nothing to show.
import ../books
import ../brush
import ../rules/totals { average_wait }
import ../story { story }
import ../words

pub view Caption() {
  live side = brush.selection.side
  live wait = average_wait(brush.picked)

  <div class="caption">
    <p class="eyebrow">
      "{books.shop.title} · {@side.label}"
      if books.only is some(tariff) { " · {tariff.label} only" }
    </p>
    <h2 class={if @side is :sales { "sold" } else { "banked" }}>
      {words.dates(brush.selection.span)}
    </h2>
    <p class="story" role="status" aria-busy={brush.is_dragging or brush.is_playing}>
      {story(brush.selection, brush.picked, brush.landing, books.only, books.today)}
    </p>
    <dl>
      <div>
        <dt>"Average wait"</dt><dd>{@wait.map(days => days.with_noun("day", "days")) else "–"}</dd>
      </div>
      <div><dt>"Fees"</dt><dd>{words.money(brush.totals.fees)}</dd></div>
      <div><dt>"Still to come"</dt><dd>{words.money(brush.totals.upcoming)}</dd></div>
      <EarlyCost/>
    </dl>
  </div>
}

// What lands on the next business day is still to come, but it isn't offered.
view EarlyCost() {
  live offered = brush.offer.face_value()

  <div>
    <dt>
      "Cost to get {if 0 < @offered < brush.totals.upcoming { words.money(@offered) } else { "it" }} early"
    </dt>
    <dd>
      if @offered == 0 { "Not offered" } else { {words.money(brush.offer.cost(books.rate))} }
    </dd>
  </div>
}
