import icons { Icon }
import ./views/setup { Setup }

view Page() {
  <header class="masthead">
    <h1><Icon name={icons.cloud_rain}/>"Storm Sample Bottle Guide"</h1>
  </header>
  <main><Setup/></main>
}
