import icons { Icon }

// Marks the cutoff that governs, where a queue shows two.
pub view Governs() {
  <span class="governs"><Icon name={icons.check}/>"Governs"</span>
}
