// Draws what people write. Everything but code and commands is shown just as it was typed.
import browser
import extra/code_view
import ./blocks { blocks_of, pieces_of }
import ./effort

// `is_crowded` says that this is one of several texts that are too much to draw all at once.
pub view Prose(text: Str, is_crowded: Bool = false) {
  var is_due = not is_crowded or effort.is_light(text)

  <div class="prose">
    if effort.is_extreme(text) {
      <Folded text={text}/>
    } else if @is_due {
      <Blocks text={text}/>
    } else {
      <Placeholder text={text} on.near={@is_due = true}/>
    }
  </div>
}

view Blocks(text: Str) {
  for i, block in blocks_of(text) key i {
    match block {
      :words(words) => <p><Inline text={words}/></p>
      :code(language, code) => <code_view.Code
        text={code}
        language={language}
        line_numbers={false}
      />
    }
  }
}

// Text in which backticks mark a command.
pub view Inline(text: Str) {
  for i, piece in pieces_of(text) key i {
    if i % 2 == 1 { <code>{piece}</code> } else { {piece} }
  }
}

// Once it's unfolded, the text is plain, and scrolls in a box of its own.
view Folded(text: Str) {
  var is_unfolded = false

  <div class="row folded">
    <small class="muted">"This text is folded, since it's too much to draw."</small>
    <button class="small" on.click={@is_unfolded = not @is_unfolded}>
      if @is_unfolded { "Fold it" } else { "Show all" }
    </button>
  </div>
  if @is_unfolded {
    <div class="unfolded" tabindex="0" role="group" aria-label="The whole text">{text}</div>
  } else {
    <div class="excerpt">{effort.excerpt(text)}</div>
  }
}

// Takes about the text's room until the reader scrolls near it. The browser doesn't lay out what's
// hidden, but its Find still looks there.
view Placeholder(text: Str, on.near) {
  fn watch(element: HTMLElement) {
    IntersectionObserver(
      entries => if entries.any(it => it.is_intersecting) { on.near() },
      root_margin: "200px",
    ).observe(element)
  }

  <div class="undrawn" style.min-height="{1 + text.char_count() / 80}em" on.mount={watch(element)}>
    <div hidden="until-found">{text}</div>
  </div>
}
