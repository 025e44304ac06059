import ./stage { Stage }

view Page(tree: Int = 1) at "/" {
  <main><Stage key={tree} seed={tree}/></main>
}
