.margin {
  padding: 0 7px;
  border-radius: 9px;
  background: color-mix(in srgb, var(--grade) 13%, transparent);
  color: var(--grade);
  font-size: 11px;
  font-weight: 600;
  line-height: 17px;
  white-space: nowrap;
}

.sailing-margin { display: block; color: var(--grade); font-weight: 550 }
