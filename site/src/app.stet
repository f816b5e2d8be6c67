// The page.
import ./page/stage { Stage }

view Page() {
  <main><Stage/></main>
}
