import ./map { PlainMap }

view Page() {
  <main>
    <header><h1>"Inventing Market Day"</h1></header>
    <PlainMap/>
  </main>
}
