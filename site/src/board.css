svg {
  display: block;
  width: 100%;
  height: auto;
  border-radius: 16px;
  box-shadow: 0 10px 30px -12px rgb(40 30 10 / 0.5);
  user-select: none;
}

.aiming { cursor: crosshair; touch-action: none }
