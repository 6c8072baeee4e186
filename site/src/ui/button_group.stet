// A row of buttons under a title. One that shows only a partner's tag has the class "tagged".
pub view ButtonGroup(title: Str, children: view()) {
  <div class="group" role="group" aria-label={title}>
    <span class="title">{title}</span>
    children()
  </div>
}
