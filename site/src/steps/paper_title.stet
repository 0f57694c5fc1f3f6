// Heads a printout with the notebook's title, which the screen has in its top bar.

pub view PaperTitle(title: Str) {
  if not title.is_blank() { <h1 class="paper-title">{title}</h1> }
}
