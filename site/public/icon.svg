<svg xmlns="http://www.w3.org/2000/svg" viewBox="-32 -6 64 64">
  <path fill="#ff8f7a" d="M0 0l10 17.3h-20z"/>
  <path fill="#f7c95c" d="M-10 17.3l10 17.3h-20zM10 17.3l10 17.3h-20z"/>
  <path fill="#5fd6cf" d="M-20 34.6l10 17.4h-20zM0 34.6l10 17.4h-20zM20 34.6l10 17.4h-20z"/>
</svg>
