fieldset { gap: 0 }

.wall { display: flex; align-items: center; justify-content: space-between }
