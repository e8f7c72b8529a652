// The screens for counting a slide and for correcting one.
import ../../share/depths { Depth }
import ../../src/slides
import ./counting/sheet_form { SheetForm }
import ./shell { Shell }

view NewSlide(core_id: Text, depth: Depth? = none) at "/cores/{core_id}/count" in Shell {
  live bench = await Server.slides.bench(core_id)

  <SheetForm title="Count a slide" bench={@bench} suggested_depth={depth}/>
}

view SlideEditor(core_id: Text, id: Text) at "/cores/{core_id}/slides/{id}" in Shell {
  live bench = await Server.slides.bench(core_id)
  live slide = await Server.slides.own(id)

  <SheetForm title="Correct your slide" bench={@bench} saved={@slide}/>
}
