// The frame round every card, and round the serum panel.
import icons { Icon }
import ./side

pub view Card(title: Str, children: view()) {
  <aside id="card" tabindex="-1" class="panel inspector" aria-label={title}>
    <header>
      <h2>{title}</h2>
      <button class="ghost icon small" aria-label="Put the card away" on.click={side.put_away()}>
        <Icon name={icons.x}/>
      </button>
    </header>
    children()
  </aside>
}
