.preview { max-height: 14rem; overflow-y: auto }
.preview li { flex-wrap: nowrap; min-height: 0; padding-block: 0.375rem }
