// The first screen, for what can be settled before the rain.
import ../notebook
import ./rating_card { RatingCard }

pub view Setup() {
  <div class="screen">
    <fieldset class="pair" disabled={notebook.is_pouring}>
      <RatingCard/>
    </fieldset>
  </div>
}
