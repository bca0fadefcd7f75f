// The first screen, for what can be settled before the rain.
import ../notebook
import ./crate_card { CrateCard }
import ./rating_card { RatingCard }

pub view Setup() {
  <div class="screen">
    <fieldset class="pair" disabled={notebook.is_pouring}>
      <RatingCard/>
      <div class="screen"><CrateCard/></div>
    </fieldset>
  </div>
}
