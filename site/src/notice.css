/* It fills the report's headline, over the forecast. */
.notice {
  position: absolute;
  inset: 0;
  display: flex;
  align-items: center;
  margin: 0;
  padding-inline: 0.6rem;
  border-radius: 4px;
  background: #7d1f22;
  color: #fff;
  font-size: 0.85rem;
  line-height: 1.15;
}
