// A button whose label is also its tooltip.
pub view IconButton(label: Str, children: view(), ...button) {
  <button class="icon" aria-label={label} data-tip={label} ...>children()</button>
}
