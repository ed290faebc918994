test "opening a contract and saving it changes nothing" (contract: Contract) {
  parties = [Company { id: contract.buyer, name: "A" }, Company { id: contract.seller, name: "B" }]
  expect ContractDraft.of(contract, "A", "B").finish(contract.id, parties) == contract
}
