import icons { Icon }

// A button that has only a picture, so its label is a tooltip.
pub view IconButton(label: Str, icon: icons.Drawing, ...button) {
  <button class="ghost icon" aria-label={label} data-tip={label} ...><Icon name={icon}/></button>
}
