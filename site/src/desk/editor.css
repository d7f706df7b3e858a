/* Its size is set where it's used. */
.field {
  width: 100%;
  border-width: 2px;
  font: 700 1rem/1.35 Helvetica, Arial, sans-serif;
  word-spacing: 0.15em;
  text-transform: uppercase;
  resize: none;
}
