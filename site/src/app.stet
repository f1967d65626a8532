// Compares a dining hall's posted allergen cards with what its kitchen really cooked.
import icons { Icon }
import ./views/line { Line }

view Page() {
  <div class="app">
    <header class="bar">
      <p class="name">
        <Icon name={icons.utensils_crossed}/>"Menu Cards " <em>"against the kitchen"</em>
      </p>
    </header>
    <main><Line/></main>
  </div>
}
