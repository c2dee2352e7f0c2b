import icons { Icon }
import ./views/results_table { ResultsTable }
import ./views/stage { Stage }
import ./views/verdict { Verdict }

view Page() {
  <div class="app">
    <header class="masthead">
      <h1><Icon name={icons.wind}/>"Breeze Through the House"</h1>
    </header>
    <main>
      <div class="workbench">
        <Stage/>
        <aside class="panel"><Verdict/></aside>
      </div>
      <ResultsTable/>
    </main>
  </div>
}
