// A field guide to the stitches and the slips, drawn just as they are in the drill.
import ../drawing/mesh { Mesh }
import ../rules/advice
import ../rules/cause { Cause }
import ../rules/chart { from_symbols }
import ../rules/next_row { worked_into }
import ../rules/stitch { Stitch, made, used, written }
import ../rules/wording
import ./knitting { Knitting }
import ./symbol { Symbol }

pub view GuideScreen(on.practice: Cause) {
  <h2>"Stitches on the needle"</h2>
  <p class="lead">
    "Each loop on the needle tells you how it was made by what hangs just under it. A row is read "
    "from right to left, as it was knitted."
  </p>
  <div class="stitches">
    for stitch in Stitch.all {
      appearance = advice.appearance(stitch) else continue
      <article class="card">
        <Swatch row={[:knit, :knit, stitch, :knit, :knit]} width={250.0}/>
        <h3>
          <Symbol stitch={stitch}/> {stitch.short} <small>
            "uses {stitch.uses}, makes {stitch.makes}"
          </small>
        </h3>
        <p>{appearance}</p>
      </article>
    }
  </div>
  <h2>"The eight slips"</h2>
  <p class="lead">
    "Let the count choose the suspects, and the markers the place. A right count proves nothing: "
    "three slips never change it, and any two opposite slips cancel."
  </p>
  <div class="slips">
    for cause in Cause.all {
      <SlipCard cause={cause} on.practice={on.practice(cause)}/>
    }
  </div>
}

view SlipCard(cause: Cause, on.practice) {
  live example = advice.example(cause)

  <article class="card">
    <h3>{cause.title} <small>{wording.count_effect(cause.count_change)}</small></h3>
    <div class="before-after">
      <figure><Swatch row={from_symbols(@example.0)}/><figcaption>"As charted"</figcaption></figure>
      <figure>
        <Swatch row={from_symbols(@example.1)}/><figcaption>"With the slip"</figcaption>
      </figure>
    </div>
    <p>{advice.sign(cause)}</p>
    <p class="muted"><b>"To mend it: "</b> {advice.remedy(cause)}</p>
    <div class="off-needle">
      <figure>
        <LaterSwatch charted={from_symbols(@example.0)} worked={from_symbols(@example.1)}/>
        <figcaption>"Off the needle"</figcaption>
      </figure>
      <p>{advice.sign_off_needle(cause)}</p>
    </div>
    <p class="muted">
      <b>"To mend it two rows down: "</b> {advice.remedy_off_needle(cause, :in_words)}
    </p>
    <button class="small" aria-label="Practice this: {cause.title}" on.click={on.practice()}>
      "Practice this"
    </button>
  </article>
}

view Swatch(row: [Stitch], width: F64 = 340.0) {
  <svg class="cloth" viewBox="{-width / 2.0} -62 {width} 150" role="img" aria-label={written(row)}>
    <Knitting mesh={Mesh([List.filled(used(row), Stitch.knit), row])}/>
  </svg>
}

// The same stitches, once she has purled back and knitted a plain row over them.
view LaterSwatch(charted: [Stitch], worked: [Stitch]) {
  live next = worked_into(List.filled(made(charted), Stitch.knit), made(worked))
  live label = "{written(worked)}, two rows under the needle"

  <svg class="cloth" viewBox="-180 -62 340 214" role="img" aria-label={@label}>
    <Knitting
      mesh={Mesh([List.filled(used(worked), Stitch.knit), worked, @next], is_off_needle: true)}
    />
  </svg>
}
