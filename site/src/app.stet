view Page() {
  <h1>"Inventing Market Day"</h1>
}
