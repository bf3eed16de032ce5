view Page() {
  <main class="flow narrow"><h1>"One Sheet Into Tables"</h1></main>
}
