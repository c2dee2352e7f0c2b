import icons { Icon }
import ./views/stage { Stage }

view Page() {
  <div class="app">
    <header class="masthead">
      <h1><Icon name={icons.wind}/>"Breeze Through the House"</h1>
    </header>
    <main>
      <div class="workbench"><Stage/></div>
    </main>
  </div>
}
